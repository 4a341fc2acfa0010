// Pictures of a stock bottle, a jar and a volumetric flask, whose contents take the color
// of --tint.

pub view BottlePicture() {
  <svg viewBox="0 0 40 64" aria-hidden="true">
    <path class="liquid" d="M5 29h30v28q0 5-5 5H10q-5 0-5-5z"/>
    <path class="glass" d="M15 11v5q-10 2-10 11v30q0 5 5 5h20q5 0 5-5V27q0-9-10-11v-5"/>
    <rect class="cap" x="12.5" y="3" width="15" height="8" rx="1.5"/>
    <rect class="label" x="10" y="37" width="20" height="15" rx="1.5"/>
    <path class="glass" d="M14 42.5h12M14 46.5h7"/>
  </svg>
}

pub view JarPicture() {
  <svg viewBox="0 0 40 64" aria-hidden="true">
    <path class="liquid" d="M3 38q9-7 17-4t17-2v25q0 5-5 5H8q-5 0-5-5z"/>
    <path class="glass" d="M7 22q-4 2-4 7v28q0 5 5 5h24q5 0 5-5V29q0-5-4-7"/>
    <rect class="cap" x="5" y="14" width="30" height="8" rx="1.5"/>
    <rect class="label" x="10" y="41" width="20" height="15" rx="1.5"/>
    <path class="glass" d="M14 46.5h12M14 50.5h7"/>
  </svg>
}

// The liquid is paler the more it's been diluted, but never so pale that it can't be seen.
pub view FlaskPicture(dilution: F64) {
  opacity = max(0.85 - 0.17 * dilution.log10(), 0.15)

  <svg viewBox="0 0 40 64" aria-hidden="true">
    <path
      class="liquid"
      fill-opacity={opacity.to_fixed(2)}
      d="M17 17v14C14 37 4 43 4 53q0 9 8 9h16q8 0 8-9c0-10-10-16-13-22V17z"
    />
    <path
      class="glass"
      d="M17 7v24C14 37 4 43 4 53q0 9 8 9h16q8 0 8-9c0-10-10-16-13-22V7M15 17h10"
    />
    <rect class="cap" x="15" y="2" width="10" height="5" rx="1.5"/>
  </svg>
}
