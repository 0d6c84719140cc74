// How many reads each activity has waiting and in service.
import ./activities { Activities }
import ./requests { Request }
import ./units { Culprit, entry }

// What an open's reads are doing. A read that waits comes before any that's in service.
pub type Phase = waiting | service | other

// The counts are by activity.
pub type Reads { waiting: List<Size> = [], in_service: List<Size> = [] }

pub spec fn Reads.count(self, activity: Int, is_in_service: Bool) -> Int {
  if is_in_service { entry(@in_service, activity) } else { entry(@waiting, activity) }
}

pub spec fn counts_as(request: Request, activity: Int, is_in_service: Bool) -> Bool {
  request.job.operation is :read
    and request.job.activity == activity
    and (request.on_device > 0) == is_in_service
}

pub fn Reads.new() -> Reads { Reads {} }

// Counts a request as it is now, if it's a read. Remove it before it changes, and add it again.
pub fn Reads.add(edit self, request: Request) { @adjust(request, 1) }

pub fn Reads.remove(edit self, request: Request) { @adjust(request, -1) }

fn Reads.adjust(edit self, request: Request, change: Int) {
  claim every activity: Int {
    every is_in_service: Bool {
      @count(activity, is_in_service)
        == (old self).count(activity, is_in_service)
          + if counts_as(request, activity, is_in_service) { change } else { 0 }
    }
  }

  if request.job.operation is not :read { return }
  edit counts = if request.on_device == 0 { @waiting } else { @in_service }
  counts.grow_to(request.job.activity + 1, 0)
  counts[request.job.activity] += change
}

// The phase of an open that began with this activity.
pub fn Reads.phase(self, activities: Activities, began_with: Culprit) -> Phase {
  twin = activities.twin(began_with)
  if has_any(@waiting, began_with) or has_any(@waiting, twin) { return :waiting }
  if has_any(@in_service, began_with) or has_any(@in_service, twin) { :service } else { :other }
}

fn has_any(counts: [Size], activity: Culprit) -> Bool {
  activity < counts.size and counts[activity] > 0
}
