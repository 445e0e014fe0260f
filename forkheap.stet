// An allocator for workers that are cloned from a parent, and share its pages until they write.

pub module
