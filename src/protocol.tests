test "no text after a command makes it an unknown one" (rest: Text) {
  verb = each("ADD", "REMOVE", "GET", "SET", "NUDGE", "SUBSCRIBE", "UNSUBSCRIBE", "LOG", "EXPORT")
  _ = parse("{verb} {rest}") catch reason { expect reason is not :unknown }
}
