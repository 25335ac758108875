// Why a teacher's story gets no pages. A story is judged in three stages, and each has its own way
// to say what's wrong, which is then put into words as a Refusal:
// 1. A line breaks a rule of the file. That's an InvalidLine, in script.stet.
// 2. The story can't be played forward from a start. That's an UnplayableLine, in fitting.stet.
// 3. The key can't work it backward. That's a WhyUnworkable, in unworkable.stet.

pub data Refusal { message: Text }

pub fn at_line(line: Int, reason: Str) -> Refusal { Refusal { message: "line {line}: {reason}" } }
