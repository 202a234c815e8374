// What all the printed pages share.
import markup
import ./keys { PrintedKey, printed_model_key }
import ./stock { Item }

const style: Html = embed "style.html"
const tint_count = 8  // style.html has this many.

// Each section starts a new piece of paper. `edition` lets staff see whether two belong together.
pub fn document(title: Str, edition: Str, sections: [Html]) -> Html {
  body: List<Html> = sections.map(section => """
    <section>
    {section}
    <footer>Edition {edition}</footer>
    </section>

    """)

  """
    <!doctype html>
    <html lang="en">
    <meta charset="utf-8">
    <title>{title}</title>
    {style}{body}</html>

    """
}

// Returns a style class for each item. All of a model's sizes share a color, which helps the eye
// find them. Colors repeat, so names are always printed too.
pub fn tints(items: [Item]) -> List<Text> {
  var models = Map<PrintedKey, Int>(), classes = List<Text>()
  for item in items {
    count = models.size
    model = printed_model_key(item)
    classes.push("tint{models.get_or_insert(model, count) % tint_count}")
  }

  classes
}
