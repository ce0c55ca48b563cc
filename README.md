# Large uploads in parts

An HTTP service that builds large files from separately retried parts and from slices of the files
that it already holds, without copying the reused bytes.
