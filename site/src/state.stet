// The station, which is saved in the browser, and what's worked out from it.
import storage
import ./rules/example
import ./rules/report

live saved = storage.slot("station", example.mulga_downs)

pub live station = @saved.value
pub live findings = report.of(@station)
