// Why a request was refused. A refused request changes nothing.
pub type Refusal = unknown | syntax(problem: Text) | exists | holding

// The reply: "ERR", a word for programs, and an explanation for people.
pub fn Refusal.reply(self) -> Text {
  match self {
    :unknown => "ERR unknown that isn't one of your commands"
    :syntax(problem) => "ERR syntax {problem}"
    :exists => "ERR exists a movement already has that name"
    :holding => "ERR holding you already hold a movement"
  }
}
