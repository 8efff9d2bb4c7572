// A chat bot that routes each message to a handler. Give it messages as arguments, such as
// "remind 5 tea", or none to see a sample chat.
import overloads { Argument, Binding, Signature, defaulted, named, positional, required, variadic }

// What a parameter wants. An argument is just the word that was typed.
type Wanted = number | user | word

// Any word will do as a word, but a more exact reading is better.
fn rank(typed: Text, wanted: Wanted) -> Int? {
  match wanted {
    :number => if typed.to_int() is not none { 0 } else { none }
    :user => if typed.starts_with("@") { 0 } else { none }
    :word => 1
  }
}

type Handler = remind_me | remind_other | pay_amount | pay_user

fn signature_of(handler: Handler) -> Signature<Wanted> {
  match handler {
    :remind_me => Signature.new("remind", [
      required("minutes", Wanted.number),
      variadic("text", Wanted.word),
      defaulted("via", Wanted.word, :by_name),
    ])
    :remind_other => Signature.new("remind", [
      required("minutes", Wanted.number),
      required("who", Wanted.user),
      variadic("text", Wanted.word),
      // Without this, a call with `via` would only fit the overload above, with the user as text.
      defaulted("via", Wanted.word, :by_name),
    ])
    // These two overlap, to show an ambiguous call.
    :pay_amount =>
      Signature.new("pay", [required("shop", Wanted.word), required("dollars", Wanted.number)])
    :pay_user => Signature.new("pay", [required("who", Wanted.user), required("gift", Wanted.word)])
  }
}

// `values` has an item for each parameter, which is none if it should use its default.
fn run(handler: Handler, values: [Text?]) -> Text {
  match (handler, values) {
    (:remind_me, [some(minutes), some(text), via]) =>
      "In {minutes} minutes I'll tell you by {via else "chat"}: {text}"
    (:remind_other, [some(minutes), some(who), some(text), none]) =>
      "In {minutes} minutes I'll tell {who}: {text}"
    (:remind_other, [some(minutes), some(who), some(text), some(via)]) =>
      "In {minutes} minutes I'll tell {who} by {via}: {text}"
    (:pay_amount, [some(shop), some(dollars)]) => "Paid ${dollars} to {shop}"
    (:pay_user, [some(who), some(gift)]) => "Sent {gift} to {who}"
    else => panic("the values don't match the handler's signature")
  }
}

fn values_of(binding: Binding, arguments: [Argument<Text>]) -> List<Text?> {
  binding.sources.map(source => match source {
    :argument(at) => some(arguments[at].given)
    :collected(all) => some(all.map(at => arguments[at].given).join(" "))
    :default => none
  })
}

// A word such as "via=mail" is a named argument.
fn parse_argument(word: Str) -> Argument<Text> {
  if word.cut('=') is (name, some(value)) {
    named<Text>(name, value)
  } else {
    positional<Text>(word)
  }
}

fn reply(message: Str) -> Text {
  words = message.words().list()
  command = words.first() else return "Say something."
  arguments = words[1..].map(word => parse_argument(word))
  handlers = Handler.all.filter(handler => signature_of(handler).name == command)
  signatures = handlers.map(handler => signature_of(handler))

  resolution = overloads.resolve(signatures, arguments, rank)
  :chosen(winner) = resolution else return "Sorry, {resolution.explain(signatures, arguments)}"
  values = values_of(winner.binding, arguments)

  // If `rank` forbade a negative number, "pay @ann -4" would be taken for a gift.
  for at, parameter in signatures[winner.signature].parameters {
    if parameter.wants == :number and values[at]?.to_int() is some(number) and number < 0 {
      return "Sorry, `{parameter.name}` can't be negative"
    }
  }

  run(handlers[winner.signature], values)
}

const sample_chat: List<Text> = [
  "remind 5 make tea",
  "remind 10 @ann call back",
  "remind via=mail minutes=30 stretch",
  "pay bakery 4",
  "pay @ann 4",
  "remind soon",
]

fn main() {
  typed = Env.args().map(message => message.text())
  for message in if typed.is_empty() { sample_chat } else { typed } {
    Console.print("> {message}\n{reply(message)}")
  }
}
