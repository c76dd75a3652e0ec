// Reads back what a screen has drawn.
import test_tabs { BrowserTab, css }

// The rows of the table that has this label, each as its cells with " | " between them.
pub fn rows(tab: BrowserTab, label: Str) -> List<Text> {
  selector: Text = "table[aria-label='{label}'] tbody tr"
  List.filled_by(tab.count(css(selector)), i => {
    tab.texts(css("{selector}:nth-of-type({i + 1}) > *"))
      .filter(it => not it.is_empty())
      .join(" | ")
  })
}

// The pieces of the screen's one filled bar, each as whose it is and how wide it's drawn.
pub fn bar(tab: BrowserTab) -> List<Text> {
  List.filled_by(tab.count(css(".piece")), i => {
    piece = css(".piece:nth-of-type({i + 1})")
    classes = tab.attribute(piece, "class") else ""
    owner = tab.attribute(piece, "data-team")
      else if classes.contains("shared") { "shared" } else { "requested" }
    "{owner} {width(tab, piece)}"
  })
}

pub fn width(tab: BrowserTab, target: Str) -> Text {
  (tab.attribute(target, "style") else "").replace("width: ", "").replace(";", "")
}

// The lines of a bill, each as what it's for and its amount.
pub fn bill(tab: BrowserTab) -> List<Text> {
  amounts = tab.texts(css(".bill dd"))
  List.filled_by(amounts.size, i => "{tab.texts(css(".bill dt"))[i]} | {amounts[i]}")
}

// A request's offers, each as its script, its team and whether it comes off.
pub fn offered(tab: BrowserTab) -> List<Text> { tab.texts(css(".offers li")) }

pub fn trade_figures(tab: BrowserTab) -> Text { tab.texts(css(".trade")).join("") }
