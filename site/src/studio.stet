// The scene that's being worked on.
import ./pool/presets { Preset }

pub var scene = Preset.lagoon.scene()
