// Parses a line into a request. Each number's range is checked here.
import ./channels { Band, channel_count, lowest_rank, Selection }
import ./groups { Action, Dish, DishCount, max_dishes, RestoreCount }
import ./load { AveragingMs, max_averaging_ms }
import ./names { Name }
import ./nodes { Capacity, max_capacity }
import ./refusal { Refusal }
import ./spans

pub type Request = query(Query) | command(Command) | quit

pub type Query = help | dishes | nodes | groups | show(Name)

pub type Command =
  | set_dish_count(DishCount)
  | set_node(name: Name, processing: Capacity, network: Capacity)
  | report(node: Name, is_working: Bool)
  | create(Name)
  | remove(Name)
  | act(Name, Action)
  | restore(Name, count: RestoreCount?)

// How each request is written, and what it does.
pub const manual: List<(Text, Text)> = [
  ("create GROUP", "start an empty group of your own"),
  ("claim GROUP DISHES", "add dishes, such as 0-15,20"),
  ("release GROUP DISHES", "give dishes back"),
  ("channels GROUP BAND...", "choose channels, such as 0-99:1 100-499:2, where 1 is the top rank"),
  ("rank GROUP BAND...", "give new ranks to chosen channels, even during a scan"),
  ("average GROUP TIME", "choose the averaging time, such as 8s or 500ms"),
  ("configure GROUP", "put all of the channels on nodes"),
  ("scan GROUP", "start a scan"),
  ("stop GROUP", "end the scan"),
  ("accept GROUP COUNT", "accept the proposal that keeps this many channels"),
  ("propose GROUP", "work out the proposal again, in case there is more room now"),
  ("restore GROUP [COUNT]", "bring back as many dropped channels as fit, or just this many"),
  ("deconfigure GROUP", "give the nodes back, so that the settings can be changed"),
  ("remove GROUP", "remove a group, and give back all that it holds"),
  ("show GROUP", "show a group"),
  ("groups", "list the groups"),
  ("array COUNT", "say how many dishes the telescope has"),
  ("dishes", "list the dishes that are free"),
  ("node NODE PROCESSING NETWORK", "add a compute node, or change its limits"),
  ("fail NODE", "report that a node has failed"),
  ("recover NODE", "report that it works again"),
  ("nodes", "list the nodes"),
  ("help", "list the commands"),
  ("quit", "end this session"),
]

pub fn parse(line: [u8]) -> Request {
  text = line.utf8() else fail Refusal.unknown_command
  words = text.words().list()
  match words[..] {
    ["create", group] => :command(:create(parse_name(group)))
    ["claim", group, dishes] => act(group, :claim_dishes(parse_dishes(dishes)))
    ["release", group, dishes] => act(group, :release_dishes(parse_dishes(dishes)))
    ["channels", group, _, ..] => act(group, :choose_channels(parse_selection(words[2..])))
    ["rank", group, _, ..] => act(group, :change_ranks(channels.in_order(parse_bands(words[2..]))))
    ["average", group, time] => act(group, :set_averaging(parse_averaging(time)))
    ["configure", group] => act(group, :configure)
    ["scan", group] => act(group, :start_scan)
    ["stop", group] => act(group, :stop_scan)
    ["accept", group, count] => act(group, :accept(parse_number(count, 0, channel_count)))
    ["propose", group] => act(group, :propose)
    ["restore", group] => :command(:restore(parse_name(group), none))
    ["restore", group, count] =>
      :command(:restore(parse_name(group), RestoreCount(parse_number(count, 1, channel_count))))
    ["deconfigure", group] => act(group, :deconfigure)
    ["remove", group] => :command(:remove(parse_name(group)))
    ["show", group] => :query(:show(parse_name(group)))
    ["groups"] => :query(:groups)
    ["array", count] => :command(:set_dish_count(parse_number(count, 0, max_dishes)))
    ["dishes"] => :query(:dishes)
    ["node", name, processing, network] => :command(
      :set_node(
        parse_name(name),
        parse_number(processing, 1, max_capacity),
        parse_number(network, 1, max_capacity),
      )
    )
    ["fail", node] => :command(:report(parse_name(node), false))
    ["recover", node] => :command(:report(parse_name(node), true))
    ["nodes"] => :query(:nodes)
    ["help"] => :query(:help)
    ["quit"] => :quit
    [verb, ..] => fail misuse_of(verb)
    [] => fail Refusal.unknown_command
  }
}

fn act(group: Str, action: Action) -> Request { :command(:act(parse_name(group), action)) }

fn misuse_of(verb: Str) -> Refusal {
  (form, _) =
    manual.first_where(((form, _)) => form.cut(' ').0 == verb) else return :unknown_command
  :usage(form)
}

fn parse_name(word: Str) -> Name {
  Name.of(word) else fail Refusal.bad_value("a name of up to 32 of a-z, 0-9, - and _")
}

fn parse_number(word: Str, low: Int, high: Int) -> Int {
  claim if succeeds { low <= result <= high }

  if word.parse_digits(10) is some(number) and low <= number <= high { return number }
  fail Refusal.bad_value("a number from {low} to {high}")
}

fn parse_dishes(word: Str) -> Set<Dish> {
  var dishes = Set<Dish>()
  for part in word.split(',') {
    span = spans.parse(part, max_dishes)
      else fail Refusal.bad_value("dishes such as 0-15,20, all under {max_dishes}")
    for dish in span.first..span.end { dishes.add(dish) }
  }

  dishes
}

fn parse_selection(words: [Str]) -> Selection { Selection.of_bands(parse_bands(words)) }

fn parse_bands(words: [Str]) -> List<Band> { words.map(word => parse_band(word)) }

fn parse_band(word: Str) -> Band {
  (range, rank) = word.cut(':')
  span = spans.parse(range, channel_count)
    else fail Refusal.bad_value("a band such as 0-99:1, with channels under {channel_count}")
  Band { channels: span, rank: parse_number(rank else "1", 1, lowest_rank) }
}

fn parse_averaging(word: Str) -> AveragingMs {
  if word.strip_suffix("ms") is some(ms) { return parse_number(ms, 1, max_averaging_ms) }
  seconds = word.strip_suffix("s") else fail Refusal.bad_value("a time such as 8s or 500ms")
  parse_number(seconds, 1, max_averaging_ms / 1_000) * 1_000
}
