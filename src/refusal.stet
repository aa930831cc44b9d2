// Why a request was refused. A refused request changes nothing.
pub type Refusal =
  | unknown
  | syntax(problem: Text)
  | exists
  | missing
  | no_instrument
  | no_revision
  | not_done
  | done
  | no_holder
  | saving
  | holding
  | not_held
  | requeued
  | wrong(problem: Text)
  | incomplete(problem: Text)

// The reply: "ERR", a word for programs, and an explanation for people.
pub fn Refusal.reply(self) -> Text {
  match self {
    :unknown => "ERR unknown that isn't one of your commands"
    :syntax(problem) => "ERR syntax {problem}"
    :exists => "ERR exists a movement already has that name"
    :missing => "ERR missing there's no such movement"
    :no_instrument => "ERR missing the movement has no such instrument"
    :no_revision => "ERR missing the movement has no such revision"
    :not_done => "ERR not_done the movement's parts aren't finished"
    :done => "ERR done the movement is already done"
    :no_holder => "ERR not_held no worker holds the movement"
    :saving => "ERR saving its worker has acknowledged, and the parts are being saved"
    :holding => "ERR holding you already hold a movement"
    :not_held => "ERR not_held you don't hold a movement"
    :requeued => "ERR requeued the librarian has taken your movement back"
    :wrong(problem) => "ERR wrong {problem}"
    :incomplete(problem) => "ERR incomplete {problem}"
  }
}
