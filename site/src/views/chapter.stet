// A titled list in the yearbook or the audit, which is left out if it has nothing in it.

// `note` goes in the heading, after the count.
pub view Chapter(title: Str, count: Int, note: view(), children: view()) {
  if count > 0 {
    <section>
      <header class="heading"><h3>{title}</h3><span class="count">{count}</span>note()</header>
      children()
    </section>
  }
}
