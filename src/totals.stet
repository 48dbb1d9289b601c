// The four figures at the foot of a document.
import ./exact { Cents }

pub data Totals { discount: Cents, net: Cents, tax: Cents, total: Cents }
