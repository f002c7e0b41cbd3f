// What a booking carries from one try to the next.
import ./action { Action }
import ./recovery { Mark }

// There's just one for each booking, so whatever has it knows of every try.
pub unique type Plan {
  pub readonly booked: Mark,
  pub readonly isolate: Action,
  pub readonly start: Action,
  pub readonly restore: Action,
  pub readonly retries: Int,
  pub readonly tries: Int = 0,  // How often it has started.
}
  claim 0 <= @tries <= 1 + @retries
  claim every method { @retries == old @retries and @booked == old @booked }

pub fn Plan.new(
  booked: Mark,
  take isolate: Action,
  take start: Action,
  take restore: Action,
  retries: Int,
) -> Plan {
  proved require retries >= 0

  claim result.booked == booked and result.retries == retries and result.tries == 0

  Plan { booked, isolate, start, restore, retries }
}

pub fn Plan.has_try_left(self) -> Bool { @tries <= @retries }

pub fn Plan.count_try(edit self) {
  proved require @has_try_left()

  claim @tries == old @tries + 1

  @tries += 1
}
