// Signatures, as they're saved.
import ../share/fraction { Fraction }
import ./texts { Name, Place }

// `share` is what the owner held when it was recorded. The day that it was signed is its report's.
pub data Signature { signer: Name, filed_in: Place, share: Fraction }
