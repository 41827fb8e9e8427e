// Writes the report as plain text.
import unicode
import ./ingest { Source }

pub fn render(sources: [Source]) -> Text {
  "EXPORTS READ\n" + indented_table(sources.map(source => [
    source.file,
    source.entry_count.with_noun("entry", "entries"),
  ]))
}

fn indented_table(rows: [List<Text>], alignments: [unicode.Align] = []) -> Text {
  unicode.format_table(rows, alignments).lines().map(line => "  {line}\n").join("")
}
