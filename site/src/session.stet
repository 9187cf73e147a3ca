// The project that's open, and all that follows from it.
import ./rules/dips
import ./rules/headroom
import ./rules/project { Project }

pub var project = Project()

pub live fit = @project.fit()
pub live bank = @project.bank
pub live correction = @bank.curve()
pub live volume_cut = headroom.volume_cut(@bank)
pub live narrow_dips = dips.narrow_dips(@fit.excess(), @project.limits().dip_width)
