// Ways to work the page by mouse, finger or keyboard.
import test_tabs { BrowserTab }
import ./pool/rhythm { PacePercent }

pub type Hand = mouse | finger

// `x` and `y` are in pixels from the target's top left corner.
pub fn Hand.press(self, tab: BrowserTab, target: Str, x: F64, y: F64) {
  match self {
    :mouse => {
      tab.point_at(target, x, y)
      tab.pointer_down()
    }
    :finger => tab.finger_down(target, x, y)
  }
}

pub fn Hand.move_to(self, tab: BrowserTab, target: Str, x: F64, y: F64) {
  match self {
    :mouse => tab.point_at(target, x, y)
    :finger => tab.finger_move(target, x, y)
  }
}

pub fn Hand.let_go(self, tab: BrowserTab) {
  match self {
    :mouse => tab.pointer_up()
    :finger => tab.finger_up()
  }
}

fn limit(tab: BrowserTab, slider: Str, end: Str) -> F64 {
  (tab.attribute(slider, end) else "").to_float() else panic("a slider has two ends")
}

// An amount's distance from its slider's left. The thumb's middle stops 8 pixels short of each end.
pub fn along(tab: BrowserTab, slider: Str, amount: Int) -> F64 {
  (least, most) = (limit(tab, slider, "min"), limit(tab, slider, "max"))
  8.0 + (tab.bounding_box(slider).width - 16.0) * (F64(amount) - least) / (most - least)
}

// Drags the pace's thumb from 100% through each of these paces, and lets go.
pub fn drag_pace(tab: BrowserTab, paces: [PacePercent]) {
  tab.point_at("Pace", along(tab, "Pace", 100), 10.0)
  tab.pointer_down()
  for pace in paces {
    tab.point_at("Pace", along(tab, "Pace", pace), 10.0)
    expect tab.value("Pace") == "{pace}"
  }

  tab.pointer_up()
}

// Presses Tab until the control has the focus.
pub fn tab_to(tab: BrowserTab, target: Str) {
  for _ in 0..40 {
    if tab.is_focused(target) { return }
    tab.press("tab")
  }

  expect tab.is_focused(target)
}
