// A few of Java's types, for the tests. String is under CharSequence and Comparable, those and List
// are under Object, and null is under every type.
import overloads { Argument, Parameter, Signature, positional, required, variadic }

pub fn is_under(lower: Text, upper: Text) -> Bool {
  lower == upper
    or lower == "null"
    or upper == "Object"
    or (lower == "String" and (upper == "CharSequence" or upper == "Comparable"))
}

pub fn rank(given: Text, wanted: Text) -> Int? {
  if is_under(given, wanted) { 0 } else { none }
}

// `f(a: wants)`
pub fn f(wants: Str, priority: Int = 0) -> Signature<Text> {
  Signature.new("f", [required<Text>("a", wants)], priority)
}

// `f(*a: wants)`
pub fn variadic_f(wants: Str) -> Signature<Text> {
  Signature.new("f", [variadic<Text>("a", wants)])
}

// `g(a: a, b: b)`
pub fn g(a: Str, b: Str) -> Signature<Text> {
  Signature.new("g", [required<Text>("a", a), required<Text>("b", b)])
}

// `h(a: String, second)`
pub fn h(second: Parameter<Text>, priority: Int = 0) -> Signature<Text> {
  Signature.new("h", [required<Text>("a", "String"), second], priority)
}

pub fn call(types: [Str]) -> List<Argument<Text>> { types.map(given => positional<Text>(given)) }
