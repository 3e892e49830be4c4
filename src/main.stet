// words --listen HOST:PORT --languages FOLDER [--per-minute N]
//
// A UDP server that sends teachers reading exercises, made only of what their class has learned.

import addr
import cli
import io
import net
import serving
import tasks
import server/rate
import ./loading
import ./protocol { Languages }
import ./request

type PerMinute = Int where 1 <= it <= 100_000_000

data Options is cli.Cli {
  listen: net.Address,          // where teachers send their requests
  languages: cli.File,          // the folder that has NAME.txt for each language
  per_minute: PerMinute = 120,  // the most requests that one address may make in a minute
}

// Whatever arrives, nothing large is sent back.
claim before Udp.reply(_, _, bytes) { bytes.size <= 256 }
claim never uses Udp.reply except [respond]
claim never uses network except [Udp.listen, Udp.receive, Udp.reply]

data Datagram { sender: net.Peer, bytes: List<u8> }

fn receive(socket: net.Socket) -> tasks.Next<Datagram> {
  claim if result is :ok(datagram) {
    any Udp.receive(_, _, _) returned received {
      received is :ok(_, sender) and sender == datagram.sender
    }
  }

  var bytes = List<u8>()
  match Udp.receive(socket, edit bytes, request.max_bytes) {
    :ok(_, sender) => :ok(Datagram { sender, bytes })
    :refused | :timed_out => :not_yet
    :closed | :canceled | :malformed => :done
  }
}

// One subscriber has a single IPv4 address, or a whole IPv6 /64.
fn subscriber(address: addr.Addr) -> Text {
  match address.unmapped() {
    :v4(bits) => "v4 {bits}"
    :v6(network, _) => "v6 {network}"
  }
}

// A sender's address can be forged, and a reply is larger than its request. So a request that's
// over the limit gets no reply at all, or anyone could use up a teacher's data.
fn respond(socket: net.Socket, languages: Languages, limit: rate.Rate, datagram: Datagram) {
  // A teacher gets the whole reply to their own request, and gets it once.
  claim Udp.reply.calls.size <= 1
  claim before Udp.reply(_, peer, bytes) {
    peer == datagram.sender
      and protocol.reply_to(languages, datagram.bytes) is some(text)
      and bytes == text.bytes
  }

  // The rate limit is never skipped, and nothing else keeps a reply back.
  claim before Udp.reply(_, _, _) { rate.spend(limit, _, 1) returned true }
  claim if protocol.reply_to(languages, datagram.bytes) is not none {
    Udp.reply called or rate.spend(limit, _, 1) returned false
  }

  sender = datagram.sender.endpoint() else panic("a UDP sender has an address")
  if not rate.spend(limit, subscriber(sender.address), 1) { return }
  reply = protocol.reply_to(languages, datagram.bytes) else return

  // A reply that can't be sent is like one that the network loses: the teacher asks again.
  _ = Udp.reply(socket, datagram.sender, reply)
}

type Ending = told_to_stop | socket_failed

fn serve(socket: net.Socket, languages: Languages, limit: rate.Rate) -> Ending {
  tasks.workers<Datagram>(
    limits: tasks.request_limits,
    () => receive(socket),
    datagram => {
      claim Udp.reply.calls.size <= 1

      respond(socket, languages, limit, datagram)
    },
  )
  if tasks.is_canceled() { :told_to_stop } else { :socket_failed }
}

fn main() -> u8 {
  options = cli.read<Options>("words") catch e { return cli.report(e) }
  languages = loading.load(options.languages.path()) catch e { return io.report(2, "words: {e}") }
  _serving = serving.begin()
  socket = net.listen_udp(options.listen.host, options.listen.port) catch e {
    return io.report(1, "words: {e}")
  }

  limit = rate.Rate { name: "requests", n: options.per_minute, per: 1m }
  Console.line("listening on {options.listen}")
  match tasks.cancel_when(
    () => serve(socket, languages, limit),
    () => { _ = Signal.wait_for_term() },
  ) {
    :told_to_stop => 0
    :socket_failed => io.report(1, "words: the socket failed")
  }
}
