// Has the browser ask before work that isn't saved is left.
import browser

// It asks for as long as the task that calls this runs. `router.ask_before_leaving` would too, but
// with the router, "Open this file?" is declined unasked if nothing has been pressed on the page.
pub fn ask_first() { window.on_beforeunload(event => event.prevent_default()) }
