fn parsed(line: [u8]) -> Text {
  (tags, text) = parse(line)
  "{tags.service}|{tags.severity.name}|{text.utf8_lossy()}"
}

test parsed {
  "api error no route"      => "api|error|no route"
  " api\tWARNING  indented" => "api|warn| indented"
  "db FATAL out of memory"  => "db|error|out of memory"
  "db debug"                => "db|debug|"
  "api loud hello"          => "-|info|api loud hello"
  "error"                   => "-|info|error"
  ""                        => "-|info|"
}

test "a service's name has to be text, and a message needn't be" {
  expect parse(concat([[0xff], " error x"])).0.service == "-"
  expect parse(concat(["api error ", [0xff, 0]])).1 == [0xff, 0]
}

test "a message's line has its time, number and tags" {
  message = Message.new(7, Tags { service: "api", severity: :warn }, Moment.epoch(), "slow")
  expect message.line == "1970-01-01T00:00:00.000Z 7 api warn slow\n".bytes
}
