// Reads the commands that a script has for the database's own client.

import ./dialect { Client, Mark }
import ./problems { ScriptError, error_at }
import ./words { between, line_end, spaces }

const name_ends = ascii_set(" \t\r")

pub data ClientCommand {
  // What follows the mark, as far as a space, a tab or the line's end. It keeps its case.
  name: Text,
  // The rest of the line, with no spaces at either end.
  argument: Text,
  // The line of the script that the mark is on, counting from 1, and where it is, in bytes.
  line: Int,
  offset: Size,
}

// Reads the command whose mark is at `offset`. Also returns where it ends, which is at a line feed
// or at the script's end.
pub fn read_client_command(
  script: Str,
  client: Client,
  end_line: Mark?,
  offset: Size,
  line: Int,
) -> (ClientCommand, Size) fails ScriptError {
  name_start = offset + client.mark.size
  end = line_end(script, name_start)
  name_end = name_start + script.bytes[name_start..end].find_in_or_end(name_ends)
  if end_line is some(mark) and script.bytes[offset..name_end] == mark.bytes {
    fail error_at(script, offset, :stray_end_line)
  }

  name = between(script, name_start, name_end)
  argument = between(script, name_end, end).trim_chars(spaces)
  (ClientCommand { name, argument, line, offset }, end)
}
