// Two tabs that share one remembered pool, compared with a plain model of them.
import random
import test_tabs { css }
import ./helpers { link_to, open_small, remembered }
import ./moves { Move }
import ./pool/presets { Preset }

with test_tabs

// A plain model of one tab. A link's pool has `writes_before`, which is how long the log was when
// it was changed.
data Step { preset: Preset, is_link: Bool = false, is_change: Bool = false, writes_before: Int = 0 }

// `addresses` is the browser's history, where none is the plain address.
data ModelTab {
  name: Int,
  steps: List<Step>,
  at: Int = 0,
  addresses: List<Preset?> = [none],
  address: Int = 0,
}

// The remembered pool is the last in a log of these.
data Write { author: Int, preset: Preset }

fn ModelTab.shown(self) -> Preset { @steps[@at].preset }

fn ModelTab.add(edit self, step: Step) {
  @steps.truncate(@at + 1)
  @steps.push(step)
}

fn ModelTab.look_at(edit self, preset: Preset, is_link: Bool) {
  if preset != @shown() {
    @add(Step { preset })
    @at += 1
  }

  @steps[@at].is_link = is_link
}

fn ModelTab.open_link(edit self, preset: Preset) {
  @addresses.truncate(@address + 1)
  @addresses.push(preset)
  @address += 1
  @look_at(preset, true)
}

fn ModelTab.can_make(self, move: Move) -> Bool {
  match move {
    :back => @address > 0
    :forward => @address + 1 < @addresses.size
    else => true
  }
}

// Goes back or forward.
fn ModelTab.go(edit self, pages: Int, own: Preset) {
  @address += pages
  if @addresses[@address] is some(link) {
    @look_at(link, true)
  } else if @steps[@at].is_link {
    @look_at(own, false)
  }
}

fn ModelTab.choose(edit self, preset: Preset, edit log: List<Write>) {
  if preset == @shown() { return }
  @add(Step { preset, is_change: true })
  @redo(edit log)
}

fn ModelTab.redo(edit self, edit log: List<Write>) {
  if @at + 1 == @steps.size { return }
  @steps[@at].writes_before = log.size
  @at += 1
  if @steps[@at].is_change { log.push(Write { author: @name, preset: @shown() }) }
}

fn ModelTab.undo(edit self, edit log: List<Write>) {
  if @at == 0 { return }
  @at -= 1
  if not @steps[@at + 1].is_change { return }
  if not @steps[@at].is_link { return log.push(Write { author: @name, preset: @shown() }) }

  // What this tab has written since the link is struck out, back as far as another's work.
  while log.size > @steps[@at].writes_before and log.last()?.author == @name { _ = log.pop() }
}

// A move is listed as many times as it's likely.
fn moves_with(preset: Preset) -> List<Move> {
  (link, choice) = (Move.open_link(preset.scene()), Move.click(preset.label))
  [
    link, link, link, choice, choice, choice, choice,
    :undo, :undo, :undo, :undo, :undo, :undo, :redo, :redo,
    :back, :back, :back, :forward, :forward, :reopen,
  ]
}

// With so few pools, a link or a change is often of one that's showing or remembered.
const pools: List<Preset> = [:lagoon, :hammam, :night, :shallows]

test "whatever two tabs do by turns, they show and remember what a plain model does" {
  set_time_limit(10m)
  var dice = random.new(each(1, 2, 3))
  tabs = [open_small(), open_small()]
  tabs[0].click("Lido")
  var log: List<Write> = [Write { author: -1, preset: :lido }]
  var models = [0, 1].map(name => ModelTab { name, steps: [Step { preset: :lido }] })
  for tab in tabs { tab.reload() }
  var turn = 0
  for number in 2..180 {
    if dice.below(3) == 0 { turn = 1 - turn }
    (tab, preset) = (tabs[turn], pools[dice.below(pools.size)])
    own = log[log.size - 1].preset
    edit model = models[turn]
    moves = moves_with(preset)
    move = moves[dice.below(moves.size)]
    if model.can_make(move) {
      move.make(tab)
      match move {
        :open_link(_) => model.open_link(preset)
        :click(_) => model.choose(preset, edit log)
        :undo => model.undo(edit log)
        :redo => model.redo(edit log)
        :back => model.go(-1, own)
        :forward => model.go(1, own)
        :reopen => model = ModelTab { name: number, steps: [Step { preset: own }] }
        else => panic("no other move is drawn")
      }
    }

    // A link's address lasts only while its pool is showing.
    if model.addresses[model.address] != model.shown() { model.addresses[model.address] = none }
    expect tab.address() == (model.addresses[model.address].map(it => link_to(it.scene())) else "/")
    expect tab.texts(css(".gallery [aria-pressed=true]")) == [model.shown().label]
    expect remembered(tab) == log.last()?.preset.scene()
    expect tab.is_enabled("Undo") == (model.at > 0)
  }
}
