// All of the settings.
import widgets/tabs
import ./floor_panel { FloorPanel }
import ./loop_panel { LoopPanel }
import ./ripples_panel { RipplesPanel }
import ./water_panel { WaterPanel }
import ../sources

table Topic | label: Str {
  ripples   | "Ripples"
  timing    | "Loop"
  floor     | "Tiles and shape"
}

pub view Sidebar() {
  var topic = Topic.ripples

  task show_chosen_ripple {
    restart on sources.chosen

    @topic = :ripples
  }

  <aside aria-label="Settings">
    <WaterPanel/>
    <section>
      <tabs.Tabs
        id="topics"
        aria-label="More settings"
        items={Topic.all}
        selected={@topic}
        on.select={@topic = value}
      >
        view label(tab) { {tab.label} }
      </tabs.Tabs>
      <tabs.Panel id="topics" class="panel">
        match @topic {
          :ripples => <RipplesPanel/>
          :timing => <LoopPanel/>
          :floor => <FloorPanel/>
        }
      </tabs.Panel>
    </section>
  </aside>
}
