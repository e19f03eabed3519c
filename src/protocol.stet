// Parses a line into a request. Each number's range is checked here.
import ./names { Name }
import ./nodes { Capacity, max_capacity, Node }
import ./refusal { Refusal }

pub type Request = query(Query) | command(Command) | quit

pub type Query = help | nodes

pub type Command = set_node(Node)

// How each request is written, and what it does.
pub const manual: List<(Text, Text)> = [
  ("node NODE PROCESSING NETWORK", "add a compute node, or change its limits"),
  ("nodes", "list the nodes"),
  ("help", "list the commands"),
  ("quit", "end this session"),
]

pub fn parse(line: [u8]) -> Request {
  text = line.utf8() else fail Refusal.unknown_command
  match text.words().list()[..] {
    ["node", name, processing, network] => :command(:set_node(Node {
      name: parse_name(name),
      processing: parse_capacity(processing),
      network: parse_capacity(network),
    }))
    ["nodes"] => :query(:nodes)
    ["help"] => :query(:help)
    ["quit"] => :quit
    [verb, ..] => fail misuse_of(verb)
    [] => fail Refusal.unknown_command
  }
}

fn misuse_of(verb: Str) -> Refusal {
  (form, _) =
    manual.first_where(((form, _)) => form.cut(' ').0 == verb) else return :unknown_command
  :usage(form)
}

fn parse_name(word: Str) -> Name {
  Name.of(word) else fail Refusal.bad_value("a name of up to 32 of a-z, 0-9, - and _")
}

fn parse_capacity(word: Str) -> Capacity {
  if word.parse_digits(10) is some(number) and Capacity.of(number) is some(capacity) {
    return capacity
  }

  fail Refusal.bad_value("a limit from 1 to {max_capacity}")
}
