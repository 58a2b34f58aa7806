# Notes

## Open questions
- **Does a key own a route that was up before it was pressed?** The spec says that a release removes
  the routes that its press *created*, and also that a route which another key holds stays up. So a
  press shares a route that's already up, and the last key to let go takes it down.
- **What about routes that no key made, such as the program feed?** The spec doesn't say how the
  package learns of them. The layout declares them, and no release takes one down. The package never
  reads the matrix, so it takes any other crosspoint to be off until a macro routes it.

## What must always hold
1. Releasing my key takes down what my press set up, and nothing else.
2. A route stays up for as long as any held key holds it.
3. A step that hasn't fired when I release my key never fires, even if I press the key again.
4. While I hold my key, each of its steps fires once, in order, and never early.
5. Once things settle, no microphone is left open, and no audio left ducked, by a key that's up.
6. Ducking never opens a route or cuts one.
