ƒXΑ‰6/0αυμΒΑ.Ψύ"άQOΰ™Γ5¤K/―ηΒzμ