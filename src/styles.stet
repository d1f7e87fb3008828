// Works out how an element of a page is shown, from its attributes and the rules for its classes.
import html
import html/appearance { HidingProperty, Style, StyleSheet }

// `hides` has the last rule for each selector and property.
pub type Styles { sheet: StyleSheet, hides: Map<(Text, HidingProperty), Bool> }

pub fn Styles.new(page: Str) -> Styles {
  var sheet = StyleSheet.new(), source = html.tokenizer(page)
  while source.next() is some(token) {
    if token is :start(tag) and tag.name == "style" and source.next() is some(:text(css)) {
      sheet.add_with_showings(css, tag.get("media") else "")
    }
  }

  hides = Map.of(sheet.showings, ((selector, rule)) => ((selector, rule.property), rule.hides))
  Styles { sheet, hides }
}

pub fn Styles.of(self, tag: html.Tag) -> Style {
  classes = tag.get("class") else ""
  var style = @sheet.style_for(tag.name, classes)
  if @is_hidden(tag.name, classes, :display) { style.is_displayed = false }
  if @is_hidden(tag.name, classes, :visibility) { style.is_invisible = true }
  appearance.read_style(tag.get("style") else "", tag.get("hidden"), style)
}

// Only selectors such as .old and td.old count. If they disagree, the element is read.
fn Styles.is_hidden(self, name: Str, classes: Str, property: HidingProperty) -> Bool {
  selectors = classes.words().list().flat_map(class => [".{class}", "{name}.{class}"])
  rules = selectors.filter_map(selector => copy @hides.get((selector, property)))
  rules.has(true) and not rules.has(false)
}
