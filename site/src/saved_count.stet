// Tells a customer who is writing that their saved names are hidden too.

// `joining` is how many of them the text would add to its ticket's list.
pub view SavedCount(count: Size, joining: Size) {
  <p class="muted saved-count">
    if count == 0 {
      "No saved names apply. "
    } else if count == 1 {
      "1 saved name applies here too. "
    } else {
      "{count.with_commas()} saved names apply here too. "
    }
    if joining > 0 { "Sending this adds {joining} to the ticket's list. " }

    // It opens in another tab, so that what's being written stays.
    <a href="/names" target="_blank">"Manage saved names"</a>
  </p>
}
