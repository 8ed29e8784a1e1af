// Ways to read the drawing back.
import test_tabs { BrowserTab, css }

// The angle from its notch at which each stone is drawn.
pub fn angles(tab: BrowserTab) -> List<F64> {
  var found = List<F64>()
  for number in 1..=tab.count(css(".millstone")) {
    transform = tab.attribute(css(".millstone:nth-child({number}) .wheel"), "transform") else ""
    found.push(transform.replace("rotate(", "").replace(")", "").to_float() else panic("no angle"))
  }

  found
}
