// The plan that's being edited, which is saved in the browser.
import storage
import ../rules/example

live store = storage.slot("plan", example.plan())

pub live plan = @store.value
