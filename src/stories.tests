import ./invent
import ./report
import ./samples

const opening = "regions east west\nopen phone as ann in east\n"

fn third_line(line: Str) -> Step { parse("{opening}{line}").steps[1] }

test third_line {
  "open tab as guest g1 in west"        => :open("tab", :guest("g1"), "west")
  "phone: add 2 oat  milk # for Sunday" => :act("phone", :add(2, "oat milk"), true)
  "phone: remove 1 tea &"               => :act("phone", :remove(1, "tea"), false)
  "phone: add 1 salt & pepper"          => :act("phone", :add(1, "salt & pepper"), true)
  "phone: add 1 M&Ms &"                 => :act("phone", :add(1, "M&Ms"), false)
  "\tphone: checkout\r"                 => :act("phone", :checkout, true)
  "phone: look"                         => :act("phone", :look, true)
  "phone: sign in as bob"               => :act("phone", :sign_in("bob"), true)
  "phone: move to west"                 => :act("phone", :move_to("west"), true)
  "cut east west"                       => :cut("east", "west")
  "heal west east"                      => :heal("west", "east")
  "heal"                                => :heal_all
  "crash east"                          => :crash("east")
  "restart east"                        => :restart("east")
  "sync"                                => :sync
  "show"                                => :show
}

fn problem_with(line: [u8]) -> Problem? {
  _ = parse(concat([opening, line])) catch bad {
    expect bad.number == 3
    return bad.problem
  }

  none
}

test problem_with {
  "phone: add 0 milk"                   => :bad_count
  "phone: remove -1 milk"               => :bad_count
  "phone: add 9223372036854775808 milk" => :bad_count
  "phone: add 9223372036854775807 milk" => none
  "phone: add 1"                        => :unknown_action
  "phone: &"                            => :unknown_action
  "phone:"                              => :unknown_action
  "phone: move to mars"                 => :unknown_region
  "laptop: look"                        => :unknown_device
  "open phone as bob in west"           => :repeated_device
  "open tab as guest in west"           => :unknown_step
  "cut east east"                       => :repeated_region
  "warehouse east"                      => :stray_warehouse
  "ship"                                => :no_warehouse
  "move warehouse to west"              => :no_warehouse
  "phone: orders &"                     => :no_warehouse
  "phone: cancel phone/1"               => :no_warehouse
  "regions north"                       => :unknown_step
  "phone: add 1 \u{1b}[2J"              => :not_text
  [0xff]                                => :not_text
}

test "a story begins with its regions" {
  expect parse(each("", "sync", "regions")) fails BadLine { number: 1, problem: :no_regions }
  expect parse("# A note\nregions a a") fails BadLine { number: 2, problem: :repeated_region }
  expect parse("\nregions a b\n").regions == ["a", "b"]
}

test "a story may name one warehouse, straight after its regions" {
  expect parse("regions a b").warehouse is none
  expect parse("regions a b\n\n# A note\nwarehouse b").warehouse == "b"
  expect parse("warehouse a\nregions a") fails BadLine { number: 1, problem: :no_regions }
  expect parse("regions a\nwarehouse b") fails BadLine { number: 2, problem: :unknown_region }
  expect parse("regions a b\n{each("warehouse", "warehouse a b")}") fails BadLine {
    number: 2,
    problem: :stray_warehouse,
  }

  expect parse("regions a\n{each("warehouse a", "sync")}\nwarehouse a") fails BadLine {
    number: 3,
    problem: :stray_warehouse,
  }
}

fn step_with_warehouse(line: Str) -> Step {
  parse("regions east\nwarehouse east\nopen phone as ann in east\n{line}").steps[1]
}

test step_with_warehouse {
  "ship"                   => :ship
  "move warehouse to east" => :move_warehouse("east")
  "phone: orders &"        => :act("phone", :orders, false)
  "phone: cancel phone/12" => :act("phone", :cancel(OrderName { device: "phone", number: 12 }), true)
  "phone: cancel a/b/1 &"  => :act("phone", :cancel(OrderName { device: "a/b", number: 1 }), false)
}

test "a move names one of the story's regions, and takes no &" {
  expect step_with_warehouse("move warehouse to west") fails BadLine {
    number: 4,
    problem: :unknown_region,
  }

  expect step_with_warehouse("move warehouse {each("to east &", "to", "east")}") fails BadLine {
    number: 4,
    problem: :unknown_step,
  }
}

test "a cancel names one order, by its device and its count" {
  expect step_with_warehouse("phone: cancel {each("phone", "/1")}") fails BadLine {
    number: 4,
    problem: :bad_order,
  }

  expect step_with_warehouse("phone: cancel phone/{each("", "0", "x")}") fails BadLine {
    number: 4,
    problem: :bad_count,
  }

  expect step_with_warehouse("phone: cancel {each("", "phone/1 phone/2")}") fails BadLine {
    number: 4,
    problem: :unknown_action,
  }
}

test "a story may begin with a byte-order mark" {
  expect parse("\u{feff}regions east west\n").regions == ["east", "west"]
}

test "a story reads the same however an editor saved it" (seed: Int) {
  plain = invent.story(3, 2, 20, seed)
  mark = each("", "\u{feff}")
  line_end = each("\n", "\r\n")
  heading = each("", "# A note{line_end}")
  saved = "{mark}{heading}{plain.lines().join(line_end)}{each("", line_end)}"
  expect parse(saved) == parse(plain)
}

table Piece | spelling: Str {
  word      | "tea"
  number    | "2"
  space     | " "
  comma     | ","
  ampersand | "&"
}

test "an item that's accepted reads as one item, and as nothing else" (pieces: List<Piece>) {
  typed = pieces.map(piece => piece.spelling).join("")
  line = "phone: {each("add", "remove")} 1 x{typed}"
  step = third_line(line) catch bad {
    expect bad.number == 3 and (typed.has(',') or typed.trim().ends_with("&"))
    return
  }

  :act(_, action, _) = step else panic("the line is an action")
  :add(_, item) | :remove(_, item) = action else panic("the action names an item")
  expect report.contents([samples.line(1, 1, item)]).split(',').count() == 1

  // The transcript's words for it are the same action, and don't seem to ask not to wait.
  echo = "phone: {report.action_text(action)}"
  expect third_line(echo) == :act("phone", action, true) and not echo.ends_with("&")
}
