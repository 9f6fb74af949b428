// The planner, which is saved in the browser.
import storage
import ../rules/example { example }
import ../rules/outlook
import ./clock

// The example is made once, so that it doesn't shift as the minutes pass.
var first_visit = example(clock.now)

live saved = storage.slot("planner", @first_visit)

pub live planner = @saved.value
pub live outlooks = outlook.outlooks(@planner, clock.now)
