// The words that the rest of the package uses for keys and audio paths.

// One key on one panel.
pub data PanelKey { panel: Text, number: Int }

// The place in the matrix where a source's audio can be sent to a destination. It's one-way.
pub data Crosspoint { source: Text, destination: Text }
