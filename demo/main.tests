expect reply("remind 5 make tea") == "In 5 minutes I'll tell you by chat: make tea"
expect reply("remind 10 @ann call back") == "In 10 minutes I'll tell @ann: call back"
expect reply("remind via=mail minutes=30 stretch") == "In 30 minutes I'll tell you by mail: stretch"
expect reply("pay bakery 4") == "Paid $4 to bakery"
expect reply("pay @ann cake") == "Sent cake to @ann"
expect reply("pay dollars=4 bakery") == "Paid $4 to bakery"
expect reply("pay gift=4 @ann") == "Sent 4 to @ann"
expect reply("remind 5 tea via=a=b") == "In 5 minutes I'll tell you by a=b: tea"
expect reply("dance") == "Sorry, there are no overloads for the call ()"
expect reply(" ") == "Say something."

test "an ambiguous message runs no handler" {
  expect reply("pay @ann 4") == """
    Sorry, the call (@ann, 4) is ambiguous between:
      pay(shop: word, dollars: number)
      pay(who: user, gift: word)
    """
}

test "a message can't clear the terminal through its reply" {
  expect reply("dance \u{1b}[2J") == `Sorry, there are no overloads for the call (\u{1b}[2J)`
}

test "a reminder for someone else takes `via` too" {
  message = each("remind 10 @ann call back via=sms", "remind via=sms 10 who=@ann call back")
  expect reply(message) == "In 10 minutes I'll tell @ann by sms: call back"
}

test "a user who's only mentioned isn't reminded" {
  expect reply("remind 10 call @ann via=sms") == "In 10 minutes I'll tell you by sms: call @ann"
}

test "a reminder that doesn't fit shows `via` in both overloads" {
  expect reply("remind soon") == """
    Sorry, no overload fits the call (soon):
      remind(minutes: number, *text: word, named via?: word): argument 1 (soon) can't be converted to number for `minutes`
      remind(minutes: number, who: user, *text: word, named via?: word): `who` needs an argument
    """
}

test "a reminder can't be given `via` twice" {
  expect reply("remind 5 via=sms via=mail") == """
    Sorry, no overload fits the call (5, via: sms, via: mail):
      remind(minutes: number, *text: word, named via?: word): argument 3 (via: mail) repeats argument 2 (via: sms)
      remind(minutes: number, who: user, *text: word, named via?: word): argument 3 (via: mail) repeats argument 2 (via: sms)
    """
}

// Every message of a command and up to four of these words.
fn messages_of(command: Str, words: [Str]) -> List<List<Text>> {
  var tails: List<List<Text>> = [[]]
  for _ in 0..4 {
    tails = [List<Text>()] + tails.flat_map(tail => words.map(word => tail + ["{word}"]))
  }

  tails.map(tail => ["{command}"] + tail)
}

// Who is told, going by the reply.
fn who_is_reminded(message: [Text]) -> Text? {
  answer = reply(message.join(" "))
  ["In", _, "minutes", "I'll", "tell", who, ..] = answer.words().list() else return none
  who.trim_suffix(":")
}

test "adding `via` anywhere in a reminder never changes who is reminded" {
  via: Text = each("via=sms", "via=@eve", "via=7", "via=")
  var reminded = Set<Text>()
  for message in messages_of("remind", ["10", "-5", "minutes=3", "@ann", "who=@bo", "tea"]) {
    who = who_is_reminded(message)
    if who is some(name) { reminded.add(name) }
    for at in 1..=message.size {
      expect who_is_reminded(message[..at] + [via] + message[at..]) == who
    }
  }

  expect reminded.keys().sorted() == ["@ann", "@bo", "you"]
}

test reply {
  "pay bakery -4"       => "Sorry, `dollars` can't be negative"
  "remind -5 tea"       => "Sorry, `minutes` can't be negative"
  "remind -5 @ann tea"  => "Sorry, `minutes` can't be negative"
  "pay bakery 0"        => "Paid $0 to bakery"
  "remind 5 -4 degrees" => "In 5 minutes I'll tell you by chat: -4 degrees"
  "pay bakery -0"       => "Paid $-0 to bakery"
  "pay -4 5"            => "Paid $5 to -4"
  "pay @ann gift=-4"    => "Sent -4 to @ann"
}

test "a negative number doesn't settle an ambiguous message" {
  expect reply("pay @ann -4") == """
    Sorry, the call (@ann, -4) is ambiguous between:
      pay(shop: word, dollars: number)
      pay(who: user, gift: word)
    """
}

// A message that fits this handler, with `number` for each number and for each word.
fn message_for(handler: Handler, number: Str, by_name: Bool) -> Text {
  signature = signature_of(handler)
  words = signature.parameters.map(parameter => {
    value = if parameter.wants == :user { "@ann" } else { number }
    is_named = parameter.kind is :required(:by_name) | :defaulted(:by_name)
      or (by_name and parameter.kind is not :variadic)
    if is_named { "{parameter.name}={value}" } else { "{value}" }
  })

  "{signature.name} {words.join(" ")}"
}

test "every handler refuses a number below 0, and treats all others alike" (drawn: Int) {
  handler = each(Handler.all)
  n = each(drawn, Int.min_value(), -1, 0, Int.max_value())
  by_name = each(false, true)
  answer = reply(message_for(handler, "{n}", by_name))
  amount = signature_of(handler).parameters.first_where(parameter => parameter.wants == :number)
  if n < 0 and amount is some(parameter) {
    expect answer == "Sorry, `{parameter.name}` can't be negative"
  } else {
    expect not answer.contains("negative")
    expect answer == reply(message_for(handler, "777", by_name)).replace("777", "{n}")
  }
}
