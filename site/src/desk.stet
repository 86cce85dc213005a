// The treaty that's open, and all that the page works out from it.
import locale
import storage
import time
import ./examples/amber_sea
import ./rules/position { Position }

live saved = storage.slot("treaty", amber_sea.treaty())
var today = locale.local_date(Clock.now()) else time.date(Clock.now())

pub live treaty = @saved.value
pub live clause = @treaty.clause
pub live register = @treaty.register

// The register's dates are invented, so its latest entry stands for the present.
pub live latest_day = @register.days().last() else @today
pub live position = Position(@clause, @register, @latest_day)
