// A connection's first line is `AUTH token`, which says who the client is.
import server/auth_throttle
import server/config
import server/listener { Connection }
import ./wire

const max_line_size = 1_024

// The token with this name is the librarian's, and every other is a worker's.
const librarian_name = "librarian"

pub type Client = librarian | worker(name: Text)

pub fn tokens_from_env() -> config.Tokens {
  tokens = config.tokens_from_env("TOKENS")
  if not tokens.has(librarian_name) {
    fail config.invalid("TOKENS", "it needs a token named librarian")
  }

  tokens
}

// Tells the client whether it's admitted, and returns none if it isn't.
pub fn admit(edit connection: Connection, tokens: config.Tokens) -> Client? {
  // A client is admitted only with a valid token, and only as that token's owner.
  claim if succeeds and result is some(client) {
    last auth_throttle.verify_token_text returned :valid(owner) and match client {
      :librarian => owner == "librarian"
      :worker(name) => name == owner and owner != "librarian"
    }
  }

  connection.mark_idle()
  outcome: auth_throttle.Outcome<Text> = match wire.read_words(edit connection, max_line_size) {
    ["AUTH", token] => auth_throttle.verify_token_text(connection.socket, token, tokens)
    else => :invalid
  }

  match outcome {
    :valid(name) => {
      client: Client = if name == librarian_name { :librarian } else { :worker(name) }
      connection.send(if client is :librarian { "OK librarian\n" } else { "OK worker\n" })
      return client
    }
    :invalid => connection.send("ERR denied begin with AUTH and a valid token\n")
    :try_later => connection.send("ERR busy too many tokens were wrong, so try again later\n")
  }

  none
}
