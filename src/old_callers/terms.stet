// Only for old callers. The package itself asks `rations_grants` or `has_limits`.
part of terms

pub fn Policy.has_settings(self) -> Bool { @per_grant > 0 or @has_limits() }
