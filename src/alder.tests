// A town with one class and one fund, for tests that run the real main on a roll of their own.

// General needs $1,000.
pub const alder = """
  \{"town": "Alder", "rate_decimals": 2, "classes": [\{"name": "Home"}],
  "funds": [\{"name": "General", "needs": 1000}]}
  """

pub fn alder_with(keys: Str) -> Text { alder.replace(`"funds"`, "{keys}, \"funds\"") }
