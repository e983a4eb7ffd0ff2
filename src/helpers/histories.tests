// A saved request, made without a server.
import ../../share/turns { Action, Standing }
import ../request { Request, Step }

// Posts a request, and then takes each of the `steps` that's allowed.
pub fn played(posted_at: Moment, is_blocking: Bool, steps: [(Action, Moment)]) -> Request {
  standing = Standing { stage: :asked, is_blocking }
  posted = Step {
    action: :post,
    standing,
    author_id: "sam",
    author_name: "Sam",
    at: posted_at,
    message: "",
  }

  var request = Request { title: "Logo files", posted }
  for (action, at) in steps {
    next = request.standing().after(action) else continue
    (author_id, name) = match action {
      :answer => ("cleo", "Cleo")
      :stop_by_date | :miss_date => ("", "")
      else => ("sam", "Sam")
    }

    request.later.push(Step {
      action,
      standing: next,
      author_id,
      author_name: name,
      at,
      message: "Some words",
    })
  }

  request
}
