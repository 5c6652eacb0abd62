# multigrid
Solves steady diffusion problems on irregular grid regions by multigrid cycles.
