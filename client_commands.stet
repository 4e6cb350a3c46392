// Reads the commands that a script has for the database's own client, such as `\connect shop`.

import ./dialect { Client, Mark }
import ./problems { ScriptError, error_at, is_error_at }
import ./words { between, line_end, spaces }

// What ends a command's name or its phrase: a space, a tab or the line's end.
pub const separators = ascii_set(" \t\r\n")

pub data ClientCommand {
  // What follows the mark, as far as a space, a tab or the line's end. It keeps its case.
  name: Text,
  // The rest of the line, with no spaces at either end.
  argument: Text,
  // The line of the script that the mark is on, counting from 1, and where it is, in bytes.
  line: Int,
  offset: Size,
}

// A command, as parts of the script. It ends at a line feed or at the script's end.
pub data ClientLine {
  name: Str,
  argument: Str,
  // The byte that follows the argument, which decides whether a phrase at its end counts (see
  // row_takers.stet). The script's end is taken for a line feed.
  after_argument: u8,
  end: Size,
}

// Reads the command whose mark is at `offset`.
pub fn read_client_line(script: Str, client: Client, end_line: Mark?, offset: Size) -> ClientLine
    fails ScriptError {
  from script
  require offset <= script.size and script.bytes[offset..].starts_with(client.mark)
  claim never panics
  claim terminates
  claim if succeeds {
    is_client_command_at(script, client, offset, result.name, result.argument)
      and result.end == line_end(script, offset + client.mark.size)
      and script.bytes.is_boundary(result.end)
  }

  // Only a stray end line is refused.
  claim if end_line is some(mark)
      and mark.bytes == client.mark.bytes + name_at(script, client, offset) {
    fails error and is_error_at(error, script, offset, :stray_end_line)
  } else {
    succeeds
  }

  name_start = offset + client.mark.size
  end = line_end(script, name_start)
  name_end = name_start + script.bytes[name_start..end].find_in_or_end(separators)
  if end_line is some(mark) and script.bytes[offset..name_end] == mark.bytes {
    fail error_at(script, offset, :stray_end_line)
  }

  argument = between(script, name_end, end).trim_chars(spaces)
  argument_end = script.bytes[..end].skip(name_end, spaces) + argument.size
  ClientLine {
    name: between(script, name_start, name_end),
    argument,
    after_argument: script.get(argument_end) else '\n',
    end,
  }
}

// Whether the name and the argument are the rest of the line, after a mark at the offset.
pub spec fn is_client_command_at(
  script: Str,
  client: Client,
  offset: Int,
  name: Str,
  argument: Str,
) -> Bool {
  name_start = offset + client.mark.size
  appears_at(script, client.mark, offset)
    and name.bytes == name_at(script, client, offset)
    and script.slice(name_start + name.size, line_end(script, name_start)) is some(rest)
    and argument == rest.trim_chars(spaces)
}

spec fn name_at(script: [u8], client: Client, offset: Int) -> [u8] {
  require 0 <= offset and offset + client.mark.size <= script.size

  rest = script[offset + client.mark.size..]
  rest[..rest.find_where(byte => byte is ' ' | '\t' | '\r' | '\n') else rest.size]
}
