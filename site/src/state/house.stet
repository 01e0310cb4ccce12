// The sketch that's being worked on.
import storage
import ../rules/examples

live saved = storage.slot("sketch", examples.farmhouse())

pub live sketch = @saved.value
