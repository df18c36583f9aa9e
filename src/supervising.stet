// The routes by which a supervisor runs an audit.
import json { Json }
import server/http { Created, Reply, Request, Response, Staff }
import server/verbs { Verbs }
import ./plan { Plan }
import ./state { Audit, database }

pub fn add_routes(edit router: http.Router<Text>) { router.write("POST /audits", create) }

data AuditView is Json { id: Text, plan: Plan, created_at: Moment }

fn create(caller: Staff<Text>, request: Request, plan: Plan) -> Response {
  database.write(request, caller, (state, tx) => {
    id = tx.new_id()
    state.audits.insert(id, Audit { plan, created_by: tx.user_id, created_at: tx.now })
    Created(AuditView { id, plan, created_at: tx.now }).respond()
  })
}
