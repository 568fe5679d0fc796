// A part of the page below the timeline, with a heading and a line that introduces it.
pub view Chapter(title: Str, lead: Str, children: view()) {
  <section aria-label={title}>
    <h2>{title}</h2>
    <p>{lead}</p>
    children()
  </section>
}
