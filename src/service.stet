// One service's part of the budget, and the lines that it's waiting to spend it on.
import ./backlog { Backlog }
import ./config { ByteCount, Weight }
import ./line_queue { Span }
import ./log_line { Level }

pub type Service {
  pub readonly name: List<u8>,
  pub readonly weight: Weight,
  pub readonly share: ByteCount,  // what it's sure of in each interval
  pub readonly backlog: Backlog = Backlog.new(),
}

pub fn Service.new(name: [u8], weight: Weight, share: ByteCount) -> Service {
  Service { name, weight, share }
}

pub fn Service.add(edit self, level: Level, span: Span) { @backlog.add(level, span) }

// Passes what the service can pay for by itself, and returns the bytes that it has to lend.
pub fn Service.spend_own(edit self) -> Size {
  var purse: Int = @share
  if @backlog.read_bytes <= purse {
    @backlog.pass_all()
    purse -= @backlog.read_bytes
  } else {
    while @backlog.pass_next(purse) is some(size) { purse -= size }
  }

  purse
}

pub fn Service.rewind(edit self) { @backlog.rewind() }

// Passes one more line if `pool` can pay for it, and returns the bytes that it took.
pub fn Service.borrow_line(edit self, pool: Size) -> Size? { @backlog.pass_next(pool) }

pub fn Service.clear(edit self) {
  if not @backlog.is_empty() { @backlog = Backlog.new() }
}
