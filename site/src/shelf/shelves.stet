// The Shelf tab, which has all that can be ordered.
import ../store
import ./chemicals { Chemicals }
import ./equipment { Equipment }

pub view Shelves() {
  <div class="lead">
    <p>"Put in your supplier's prices and what's in your store. The sample's are made up."</p>
    <label class="currency">
      "Currency"
      <input
        maxlength="5"
        placeholder="EUR"
        value={store.currency}
        on.change={store.change(it => it.currency = value.trim().upper_ascii())}
      />
    </label>
  </div>
  <div class="shelves">
    <Chemicals/>
    <Equipment/>
  </div>
}
