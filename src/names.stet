// The names of the episodes' videos, as the user lists them.
import system

// A name needn't be UTF-8, since a file's needn't be.
pub fn parse(list: [u8]) -> List<Text> {
  system.decode_file_name(list.strip_prefix("\u{feff}") else list)
    .split('\n')
    .map(line => copy line.trim_suffix("\r"))
    .filter(name => not name.is_empty())
}

expect parse("").is_empty()
expect parse("\u{feff}a.mkv\r\n\r\n\ntv/b c.mkv\n d \r") == ["a.mkv", "tv/b c.mkv", " d "]
expect system.raw_name_bytes(parse([0xe9, '\n'])[0]) == [0xe9]
