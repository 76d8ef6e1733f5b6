// The one pool that the browser remembers, which all of its tabs share.
import json
import page
import storage
import ./pool/presets { Preset }
import ./pool/scene { Scene }

live saved = storage.slot("scene", Preset.lagoon.scene())

// Says which tab saved the pool, since two tabs may save the same one.
live signed = storage.slot("signature", "", shows_notice: false)
var this_tab = page.uuid()

data Entry { scene: Scene, signature: Text }

// What to put back for each link whose pool has been changed, ending with the latest.
var replaced = List<Entry>()

pub live pool = @saved.value
live entry = Entry { scene: @pool, signature: @signed.value }
live is_ours = @entry == sign(@pool, @this_tab)

fn sign(scene: Scene, tab: Str) -> Entry {
  Entry { scene, signature: "{tab} {json.encode(scene)}" }
}

pub fn keep(scene: Scene) {
  catch_up()

  // Another tab's work is newer than what the first change to a link's pool replaced.
  if not @is_ours and not @replaced.is_empty() { @replaced[@replaced.size - 1] = @entry }
  save(sign(scene, @this_tab))
}

// This is for the first change to a link's pool, which `put_back` undoes.
pub fn keep_until_put_back(scene: Scene) {
  catch_up()
  @replaced.push(@entry)
  save(sign(scene, @this_tab))
}

pub fn put_back() {
  earlier = @replaced.pop() else panic("a change to a link's pool has replaced something")
  catch_up()
  if @is_ours { save(earlier) }
}

// A tab that was frozen may not have heard of another's save.
pub fn catch_up() {
  @saved.read_again()
  @signed.read_again()
}

fn save(next: Entry) {
  @saved.set(next.scene)
  @signed.set(next.signature)
}
