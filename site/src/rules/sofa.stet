// The seats that are on, and their average, which one list of filters has to suit.
import ./fit { Fit }

// Each seat has its own target, but is scored at the average's points.
pub data Sofa { average: Fit, seats: List<Fit> }

// Every curve whose narrow dips count.
pub fn Sofa.fits(self) -> List<Fit> { [@average] + @seats }
