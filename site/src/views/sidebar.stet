// All of the settings.
import widgets/tabs
import ./floor_panel { FloorPanel }
import ./loop_panel { LoopPanel }
import ./patches_panel { PatchesPanel }
import ./ripples_panel { RipplesPanel }
import ./water_panel { WaterPanel }
import ../selection

table Topic | label: Str {
  ripples   | "Ripples"
  timing    | "Loop"
  floor     | "Tiles and shape"
  patches   | "Patches"
}

var topic = Topic.ripples
pub live is_on_patches = @topic == :patches

pub view Sidebar() {
  task show_chosen_ripple {
    restart on selection.ripple

    // Among the patches nobody can choose a ripple, though a preset or Undo may change which it is.
    if not @is_on_patches { @topic = :ripples }
  }

  <aside aria-label="Settings">
    <WaterPanel/>
    <section>
      <tabs.Tabs
        id="topics"
        aria-label="More settings"
        items={Topic.all}
        selected={@topic}
        on.select={@topic = value}
      >
        view label(tab) { {tab.label} }
      </tabs.Tabs>
      <tabs.Panel id="topics" class="panel">
        match @topic {
          :ripples => <RipplesPanel/>
          :timing => <LoopPanel/>
          :floor => <FloorPanel/>
          :patches => <PatchesPanel/>
        }
      </tabs.Panel>
    </section>
  </aside>
}
