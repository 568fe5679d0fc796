// The trip that's open, and what the model makes of it.
import ../rules/advice
import ../rules/examples { Example }
import ../rules/forecast { Forecast }
import ../rules/strategy { Strategy }

pub live roster = Example.equal_layovers.roster()
pub live window = @roster.window()

live home_forecast = Forecast(@roster, advice.suggest(@roster, :home))
live adapt_forecast = Forecast(@roster, advice.suggest(@roster, :adapt))

pub fn forecast(strategy: Strategy) -> Forecast {
  if strategy == :home { @home_forecast } else { @adapt_forecast }
}
