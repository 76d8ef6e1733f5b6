// Pools that several tests share.
import ./patch { Patches }
import ./presets { Preset }
import ./rhythm { PacePercent, Tempo }
import ./scene { Scene }

pub fn lagoon_with(patches: Patches) -> Scene { Scene { ..Preset.lagoon.scene(), patches } }

// Lagoon, with rhythms of `slower`, twice that, `slower` and twice that.
pub fn two_rhythm_lagoon(pace: PacePercent = 100, slower: Tempo = 20) -> Scene {
  var scene = Scene { ..Preset.lagoon.scene(), pace }
  for at in 0..4 { scene.ripples[at].tempo = slower * (1 + at % 2) }
  scene
}
