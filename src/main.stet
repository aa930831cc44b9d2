// A server that hands a score's movements to workers, and keeps the parts that they extract.
// README.md describes the protocol.
import cli
import net
import semaphore
import settings
import system
import tasks
import server/config
import server/listener
import server/state_machine
import ./catalog
import ./dispatch
import ./librarian
import ./loans
import ./room
import ./sign_in
import ./talk
import ./worker

// A movement is loaded only if there's room beside those in the catalog. One permit is held from
// reading the catalog until the save.
claim before catalog.load(_, _) inside semaphore.with_permit {
  last catalog.all returned loaded
    and last room.has_room(counted, _, _, _) returned true
    and identical(counted, loaded)
}

// So is a revision.
claim before catalog.revise(_, _) inside semaphore.with_permit {
  last catalog.all returned loaded
    and last room.has_room(counted, _, _, _) returned true
    and identical(counted, loaded)
}

// Extracts an orchestra's parts from the movements of a score.
type Program =
  | serve(ServeOptions)  // run the server
  | work(WorkOptions)    // extract parts for a server

Program is cli.Cli

data WorkOptions {
  server: settings.Peer,  // the server's host and port
}

data ServeOptions {
  listen: net.Address,  // where the librarian and the workers connect
  data: cli.File,       // the folder that holds the movements and their parts
}

fn main() {
  match cli.read<Program>("extractor") {
    :serve(options) => serve(options)
    :work(options) => worker.run(options.server)
  }
}

fn serve(options: ServeOptions) {
  system.private_file_modes()  // so that this machine's other users can't read what it saves
  tokens = sign_in.tokens_from_env()
  with catalog.Engine = state_machine.new(),
      dispatch.Dispatch = dispatch.new(),
      librarian.Loading = semaphore.Semaphore.new(1),
      loans.Loans = loans.Ledger {} {
    catalog.run(options.data.path(), () => {
      room.check_room_to_start()
      listen(options.listen, tokens)
    })
  }
}

fn listen(address: net.Address, tokens: config.Tokens) {
  has_listened = listener.serve(
    address.host,
    address.port,
    talk.options,
    port => Console.line("listening on {address.line_with_port(port)}"),
    connection => talk.handle_connection(edit connection, tokens),
    talk.send_goodbye,
    background: dispatch.follow_catalog,
  )
  if not has_listened { tasks.quit(1) }
}
