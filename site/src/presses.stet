// What a delegate's press on "Our answers" says, and what it's for.
import ../../share/readiness { Stance }
import ../../src/state { Remark }

pub type Reply = give(Stance, Remark) | take_back
