// How a person would read a text that engineers get, which isn't quite how it's split for swapping.
import unicode
import ../../share/glossary { Glossary }
import ../../share/words { Run }

// Two words with only something invisible between them, such as a soft hyphen, read as one.
pub fn runs_of(glossary: Glossary, text: Str) -> List<Run> {
  var runs = List<Run>()
  for run in words.split(text) {
    if run.is_word
        and runs.size >= 2
        and visible_part(runs[runs.size - 1].text).is_empty()
        and not glossary.swaps.has(runs[runs.size - 2].text)
        and not glossary.swaps.has(run.text) {
      gap = runs.remove(runs.size - 1)
      runs[runs.size - 1].text.add(gap.text + run.text)
    } else {
      runs.push(run)
    }
  }

  runs
}

pub fn visible_part(text: Str) -> Text {
  var visible = ""
  for char in text.chars {
    if not unicode.is_default_ignorable(char) { visible.push_char(char) }
  }

  visible
}
