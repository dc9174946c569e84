// Laws that are about several calls. This file is only here for its proofs.
import ./marquee { Selection }

pub proof fn inverting_twice_restores(selection: Selection) {
  claim selection.inverted().inverted() == selection
}
