// Offers to hide the words that hints.stet has found.
import icons { Icon }
import ../../share/glossary { Glossary }
import ./hints { Hint }
import ./saved_warning { SavedSpellings }
import ./typed_names { TypedName }

pub view HintList(
  glossary: Glossary,
  saved: SavedSpellings,
  hidden: List<Text>,
  edit typed: List<TypedName>,
) {
  live found = hints.find(glossary, saved, hidden)
  live revealing = @found.filter(hint => hint.is_revealing)
  live others = @found.filter(hint => not hint.is_revealing)

  fn hide(chosen: [Hint]) {
    added = chosen.map(hint => TypedName { text: hint.text, kind: hint.kind })
    @typed = typed_names.without_repeats(@typed + added)
  }

  if not @revealing.is_empty() {
    <HintGroup class="hints revealing" hints={@revealing} on.hide={hide(value)}>
      <strong><Icon name={icons.triangle_alert}/>"These give away a name on your list"</strong>
      <p>"Only whole names are replaced, so engineers would see them as they are."</p>
    </HintGroup>
  }
  if not @others.is_empty() {
    <HintGroup class="hints others" hints={@others} on.hide={hide(value)}>
      <strong><Icon name={icons.scan_search}/>"Are any of these private too?"</strong>
    </HintGroup>
  }
}

view HintGroup(hints: List<Hint>, on.hide: List<Hint>, children: view(), ...div) {
  <div ...>
    children()
    <div class="row">
      for hint in hints {
        <button
          type="button"
          class="small word"
          aria-label="Hide {hint.text}"
          on.click={on.hide([hint])}
        >
          <Icon name={icons.eye_off}/>
          {hint.text}
        </button>
      }
      if hints.size > 1 {
        <button type="button" class="link" on.click={on.hide(hints)}>
          "Hide all {hints.size}"
        </button>
      }
    </div>
  </div>
}
