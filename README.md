# forkheap
An allocator that keeps its own writes off pages shared with a parent process, so that many cloned workers stay nearly free. The pages and the workers are simulated.
