// The sketch that's being worked on.
import storage
import ../rules/examples
import ../rules/frame { Frame }
import ../rules/walk { follow_to_end }

live saved = storage.slot("sketch", examples.farmhouse())

pub live sketch = @saved.value

// The whole walk through the house, with any changes that are being tried.
pub live outcome = follow_to_end(Frame(@sketch, :planned))

// This sets the scale of the drawing's ribbons.
pub live heaviest = @outcome.largest_share()
