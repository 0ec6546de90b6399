// Joins the claims about a use's position, from its chapter's place to the line that's printed.
part of report

// The lines that are read from an echo's record are its uses, each with its exact line and column
// in the whole manuscript, as it was written.
pub proof fn lists_exact_positions(
  text: [u8],
  searched: Searched,
  chapter: Chapter,
  prose: Prose,
  echo: Echo,
  page: Page,
  record: [Int],
  lines: [UseLine],
) {
  require searched.is_placed(text, 0), prose.written == text[searched.span.start..searched.span.end]
  require chapter.text == prose.text()
  require findings.uses_record(echo, chapter, prose).is_prefix_of(record)
  require page.lines_before == searched.lines_before, page.has_lines(record, lines)
  claim lines.size == echo.starts().size
  claim every use, line in lines {
    line.span.start == chapter.spans.edge(2 * echo.starts()[use])
      and if line.span.start <= chapter.text.size {
        positions.is_position_of(
          line.position,
          text,
          searched.span.start + prose.origin(line.span.start),
        )
      }
  } by {
    findings.has_each_use(echo.starts(), echo.length, chapter, prose, use)
    if line.span.start <= chapter.text.size {
      positions.counts_from_part(
        text,
        searched.span.start,
        searched.span.end,
        prose.origin(line.span.start),
      )
    }
  }
}
