// words --listen HOST:PORT --languages FOLDER
//
// A UDP server that sends teachers reading exercises, made only of what their class has learned.

import cli
import io
import net
import serving
import tasks
import ./loading
import ./protocol { Languages }

data Options is cli.Cli {
  listen: net.Address,  // where teachers send their requests
  languages: cli.File,  // the folder that has NAME.txt for each language
}

data Datagram { sender: net.Peer, bytes: List<u8> }

fn receive(socket: net.Socket) -> tasks.Next<Datagram> {
  var bytes = List<u8>()
  match Udp.receive(socket, edit bytes, protocol.max_request_bytes) {
    :ok(_, sender) => :ok(Datagram { sender, bytes })
    :refused | :timed_out => :not_yet
    :closed | :canceled | :malformed => :done
  }
}

fn respond(socket: net.Socket, languages: Languages, datagram: Datagram) {
  reply = protocol.reply_to(languages, datagram.bytes) else return

  // A reply that can't be sent is like one that the network loses: the teacher asks again.
  _ = Udp.reply(socket, datagram.sender, reply)
}

type Ending = told_to_stop | socket_failed

fn serve(socket: net.Socket, languages: Languages) -> Ending {
  tasks.workers<Datagram>(
    limits: tasks.request_limits,
    () => receive(socket),
    datagram => respond(socket, languages, datagram),
  )
  if tasks.is_canceled() { :told_to_stop } else { :socket_failed }
}

fn main() -> u8 {
  options = cli.read<Options>("words") catch e { return cli.report(e) }
  languages = loading.load(options.languages.path()) catch e { return io.report(2, "words: {e}") }
  _serving = serving.begin()
  socket = net.listen_udp(options.listen.host, options.listen.port) catch e {
    return io.report(1, "words: {e}")
  }

  Console.line("listening on {options.listen}")
  match tasks.cancel_when(() => serve(socket, languages), () => { _ = Signal.wait_for_term() }) {
    :told_to_stop => 0
    :socket_failed => io.report(1, "words: the socket failed")
  }
}
