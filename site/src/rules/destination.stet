// Works out where a click on an address would go first.
import ./address { Address }
import ./host { Machine }
import ./scheme { scheme_name, unbroken, without_breaks }

pub type Fault = no_host | bad_host | bad_port | not_an_address

pub type Destination =
  | web(machine: Machine, port: u16?)
  | shared_file(Machine)
  | local_file
  | app(scheme: Text, machine: Machine?)
  | script
  | content
  | mail
  | phone
  | same_site
  | nowhere(Fault)

spec fn port_digits(address: Address) -> [u8] {
  port = unbroken(address.port)
  if port.first() == ':' { port[1..] } else { port }
}

spec fn has_valid_port(address: Address) -> Bool {
  (every c in port_digits(address) { c is '0'..='9' })
    and value_of_digits(port_digits(address), 10) <= 65535
}

spec fn is_port_of(port: u16?, address: Address) -> Bool {
  digits = port_digits(address)
  if digits.size > 0 {
    return port is some(number) and number == value_of_digits(digits, 10)
  }

  match address.kind() {
    :http => port == 80
    :https => port == 443
    else => port is none
  }
}

pub fn Destination.of(address: Address) -> Destination {
  // The machine is read from the host alone, whatever is planted before the at sign.
  claim if result.machine() is some(machine) { Machine.read(address.host) == machine }
  claim if result is :app(_, machine) { Machine.read(address.host) == machine }

  // A web address leads to its host if that and its port are valid, and otherwise nowhere.
  spec has_valid_host = unbroken(address.host).size > 0 and Machine.read(address.host) is not none
  claim if address.kind() is :http | :https
      or (address.kind() == :missing and not address.slashes.is_empty()) {
    if has_valid_host and has_valid_port(address) {
      result is :web(_, _)
    } else {
      result is :nowhere(_)
    }
  }

  // So does a name with a dot in it, though it has no scheme or slashes.
  claim if address.kind() == :missing and has_valid_host and has_valid_port(address) {
    if Machine.read(address.host) is some(:named(name)) and name.ascii.has('.') {
      result is :web(_, _)
    }
  }

  claim if result is :web(_, port) { has_valid_port(address) and is_port_of(port, address) }
  claim if address.kind() is :network | :other { (result is :app(_, _)) == has_valid_port(address) }
  claim if result.machine() is not none { address.kind() is :http | :https | :missing | :file }

  match address.kind() {
    :http | :https => on_the_web(address)
    :missing => without_scheme(address)
    :file => on_a_disk(address)
    :network | :other => in_an_app(address)
    :script => :script
    :content => :content
    :mail => :mail
    :phone => :phone
  }
}

// Returns the machine that the click itself contacts. What an app does with a link is up to it.
pub fn Destination.machine(self) -> Machine? {
  claim if self is :web(machine, _) { result == machine }

  match self {
    :web(machine, _) | :shared_file(machine) => machine
    else => none
  }
}

// Returns the machine that the link names, whether it's the click or an app that would contact it.
pub fn Destination.named_machine(self) -> Machine? {
  if self is :app(_, machine) { machine } else { @machine() }
}

fn on_the_web(address: Address) -> Destination {
  if without_breaks(address.host).is_empty() { return :nowhere(:no_host) }

  machine = Machine.read(address.host) else return :nowhere(:bad_host)
  digits = port_text(address)
  if digits.is_empty() { return :web(machine, usual_port(address)) }

  number = parse_port(digits) else return :nowhere(:bad_port)
  :web(machine, u16(number))
}

fn in_an_app(address: Address) -> Destination {
  digits = port_text(address)
  if not digits.is_empty() and parse_port(digits) is none { return :nowhere(:bad_port) }
  :app(scheme_name(address.scheme), Machine.read(address.host))
}

fn port_text(address: Address) -> Text { without_breaks(address.port).trim_prefix(":") }

fn parse_port(digits: Str) -> Int? { digits.parse_digits_max(10, u16.max_value()) }

pub fn usual_port(address: Address) -> u16? {
  match address.kind() {
    :http => 80
    :https => 443
    else => none
  }
}

fn without_scheme(address: Address) -> Destination {
  if not address.slashes.is_empty() { return on_the_web(address) }
  if address.host.is_empty() and address.user.is_empty() and address.port.is_empty() {
    is_empty = address.path.is_empty() and address.query.is_empty() and address.fragment.is_empty()
    return if is_empty { :nowhere(:not_an_address) } else { :same_site }
  }

  // An address bar would search for a single word or number, and not visit it.
  destination = on_the_web(address)
  (host, port) = (without_breaks(address.host), without_breaks(address.port))
  is_host = match destination.machine() {
    some(:named(name)) => name.ascii.has('.') or name.ascii == "localhost" or port.size > 1
    some(:numbered(_)) => host.to_int() is none or not address.path.is_empty()
    none => false
  }

  if is_host { destination } else { :nowhere(:not_an_address) }
}

fn on_a_disk(address: Address) -> Destination {
  (host, port) = (without_breaks(address.host), without_breaks(address.port))

  // In file://C:/notes.txt, the drive's letter stands where a host would.
  if address.user.is_empty() and host.size == 1 and port == ":" { return :local_file }

  if not address.user.is_empty() or not port.is_empty() { return :nowhere(:bad_host) }
  if host.is_empty() { return :local_file }

  machine = Machine.read(address.host) else return :nowhere(:bad_host)
  if machine.text() == "localhost" { :local_file } else { :shared_file(machine) }
}
