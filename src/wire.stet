// The protocol's framing. A request or a reply is one line of words, and some are followed by a
// block, which is any number of lines and then END.
import net
import sockets { Sockets }
import system
import server/listener { Connection }

// The most bytes in one line and in one block, with a byte counted for each of a block's line ends.
pub data Limits { line: Size, block: Size }

pub const score_limits = Limits { line: 64 << 10, block: 16 << 20 }

// For what's made from a score, which may have spaces and words that the librarian didn't send.
pub const derived_limits = Limits { line: 2 * score_limits.line, block: 2 * score_limits.block }

// A line that's kept takes memory, even if it's empty.
const max_block_lines = 100_000

// A request with this many words is refused, whatever follows them. So those aren't kept, as they'd
// take many times the line's size.
const max_words = 256

// Ends the connection if the peer's machine stops answering for this long.
const max_silence = 3m

// TCP keepalive only probes a connection that has nothing in flight. Without this, data that's sent
// to a dead machine is sent again for a quarter of an hour.
pub fn limit_silence(socket: net.Conn) {
  // On a system that lacks the option, the connection still works.
  _ = Sockets.set_option(socket, :user_timeout, :time(max_silence))
}

// Bytes that aren't UTF-8 become characters that no name may have. U+FFFD wouldn't do, since two
// different names would then be read as one.
pub fn read_words(edit connection: Connection, max_size: Size) -> List<Text> {
  var words = List<Text>()
  for word in system.decode_file_name(connection.read_line(max_size)).words() {
    if words.size == max_words { break }
    words.push(word)
  }

  words
}

// Passes each line to `receive` as it arrives.
pub fn read_block(edit connection: Connection, limits: Limits, receive: fn(take List<u8>)) {
  var count = 0, size = 0
  loop {
    line = connection.read_line(limits.line)
    if line == "END" { return }
    count += 1
    size += line.size + 1
    if size > limits.block or count > max_block_lines { fail listener.EndReason.too_long }
    receive(line)
  }
}

const piece_size = 32 << 10

// A reply that's sent a piece at a time as it's written, so it needs little memory at any size.
// Room can't be kept for a whole one, since a snapshot borrows what's spare.
pub type Reply { pending: Text = "", sent: ProofOnly<List<u8>> = proof_only([]) }

pub fn Reply.new() -> Reply {
  claim result.text() == ""

  Reply {}
}

// All that has been added to it.
pub spec fn Reply.text(self) -> [u8] { @sent + @pending }

pub fn Reply.add(edit self, edit connection: Connection, text: Str) {
  claim if succeeds { @text() == (old self).text() + text }
  claim before Reply.send_pending(reply, _) { reply.text() == (old self).text() + text }
  claim never uses Connection.send except [Reply.send_pending]

  @pending.add(text)
  if @pending.size >= piece_size { @send_pending(edit connection) }
}

pub fn Reply.end(take self, edit connection: Connection) {
  claim before Reply.send_pending(reply, _) { reply.text() == (old self).text() }
  claim if succeeds { Reply.send_pending returned _ }
  claim never uses Connection.send except [Reply.send_pending]

  @send_pending(edit connection)
}

fn Reply.send_pending(edit self, edit connection: Connection) {
  claim before Connection.send(_, piece) { piece == old @pending }
  claim if succeeds {
    Connection.send.calls.size == 1 and @sent == (old self).text() and @pending == ""
  }

  connection.send(@pending)
  @sent = proof_only(@sent + @pending)
  @pending.clear()
}
